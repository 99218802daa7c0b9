// These tests run the real main on a simulated machine.
import server/scenarios { becomes_true, run_command, start_command }

test "it explains itself, and takes no arguments" with scenarios {
  scenarios.run(main, autostart: false, () => {
    expect run_command("--help").stdout.contains("test viewer")
    expect run_command("reel.txt").exit_code == 2
  })
}

test "it plays until quit, or the end of the input" with scenarios {
  scenarios.run(main, autostart: false, () => {
    quitting = run_command("", input: "order 3\r\n\nquit\nclear\n")
    expect quitting.stdout.ends_with("Your cut (4 beats): 3a-d\n\nYou switch off the lamp.\n\n")
    expect quitting.exit_code == 0

    ending = run_command("", input: concat([[0xff, 0], "\nclear"]))
    expect ending.stdout.ends_with("Your cut is empty.\n\n")
    expect ending.exit_code == 0
  })
}

test "it prompts only at a terminal, and answers each line as it comes" with scenarios {
  scenarios.run(main, autostart: false, () => {
    expect not run_command("", input: "bin\n").stdout.contains("\n> ")

    game = start_command("", has_terminal: true)
    game.type_text("who has the ring?\n")
    expect becomes_true(1s, () => game.terminal_output().contains("from the butler to the heroine"))
    expect becomes_true(1s, () => game.terminal_output().ends_with("\n> "))
    game.type_text("quit\n")
    expect game.wait_for_exit(1s) == 0
  })
}

const opening: [u8] = embed "transcripts/opening.txt"

// Plays a transcript from a fresh start. A line that begins with ">" is typed, and the others are
// what the game has to print after its opening.
fn check_transcript(transcript: [u8]) {
  var input = "", output = opening.utf8_lossy()
  for line in transcript.utf8_lossy().lines() {
    if line.strip_prefix(">") is some(typed) {
      input.add("{typed.trim_start()}\n")
    } else {
      output.add("{line}\n")
    }
  }

  played = run_command("", input: input)
  expect played.stdout == output
  expect played.exit_code == 0
}

const first_job: [u8] = embed "transcripts/first_job.txt"
const every_job: [u8] = embed "transcripts/every_job.txt"
const refusals: [u8] = embed "transcripts/refusals.txt"
const listings: [u8] = embed "transcripts/listings.txt"

test "commands print just what their transcripts have" with scenarios {
  transcript = each(first_job, every_job, refusals, listings)
  scenarios.run(main, autostart: false, () => check_transcript(transcript))
}

const word_order: [u8] = embed "transcripts/word_order.txt"
const why: [u8] = embed "transcripts/why.txt"
const names: [u8] = embed "transcripts/names.txt"
const reasons: [u8] = embed "transcripts/reasons.txt"

test "questions get just the answers that their transcripts have" with scenarios {
  transcript = each(word_order, why, names, reasons)
  scenarios.run(main, autostart: false, () => check_transcript(transcript))
}
