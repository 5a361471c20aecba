// The replies that several scenes expect. They're written out here, and not taken from the
// narrator, so that a change to its words fails a test.

pub const unknown_command = "Sorry, that isn't a command. Type help for the list.\n"
pub const too_long = "Sorry, that line is too long.\n"

pub const no_crew = "Sorry, you aren't in a crew. Type join CREW NAME.\n"
pub const has_crew = "Sorry, you're in a crew already. Type leave first.\n"
pub const crew_is_full = "Sorry, that crew is full.\n"
pub const name_is_taken = "Sorry, somebody in that crew has that name.\n"
pub const no_such_key = "Sorry, no seat there has that key.\n"

pub const too_few = "Sorry, it takes at least 3 to work the jacks.\n"
pub const mid_job = "Sorry, that crew is in the middle of a job.\n"
pub const no_job = "Sorry, the job hasn't started. Type start.\n"
pub const no_hotel = "Sorry, there's no hotel to try again. Type start.\n"

pub const already_signaled = "Sorry, you have had your signal for this round.\n"
pub const signals_come_first = "Sorry, everybody signals before anybody pumps.\n"
pub const already_pumped = "Sorry, you have chosen your strokes for this round.\n"
pub const already_propped = "Sorry, that wall is propped already.\n"

pub const pump_prompt = "The signals are in. Now type pump LEFT RIGHT, each from 0 to 9 mm.\n"
pub const you_left = "You left the crew.\n"
pub const replaced = "Your seat was taken up from another connection. Goodbye.\n"
pub const timed_out = "You have been silent for too long. Goodbye.\n"

pub fn key_line(key: Str) -> Text {
  "If you're cut off, connect again and type: rejoin ritz {key}\n"
}

pub fn cut_off(name: Str) -> Text { "{name} is cut off. Wait for them, or type stop.\n" }

pub fn stopped_by(name: Str) -> Text { "{name} stops the job.\nThe job is called off.\n" }

pub fn waits_for(what: Str) -> Text { "Sorry, a retry has to wait for {what}.\n" }

// What a retry should send, given what the start sent.
pub fn on_try(attempt: Int, screens: [Text]) -> List<Text> {
  screens.map(screen => {
    rest = screen.cut_text("across the ballroom.\n").1 else panic("that wasn't a start")
    "\nYou crawl back under the same hotel, for try {attempt}.\n{rest}"
  })
}
