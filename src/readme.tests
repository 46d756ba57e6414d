// Plays the games that README.md quotes.
import server/scenarios { run_command }
import ./main

const readme: Str = embed "../README.md"

// Plays the game that a paragraph gives as "With `OPTIONS`, type `LINE`, Enter, `LINE`:".
fn played(paragraph: Str) -> Text {
  (_, some(recipe)) = paragraph.replace("\n", " ").cut_text("With `") else panic("no game is given")
  (options, some(lines)) = recipe.cut_text("`, type ") else panic("no lines are given")
  input = lines.trim_suffix(":").replace("Enter", "").replace("`", "").replace(", ", "\n")
  run_command(options, input: "{input}\n").stdout
}

fn unindented(block: Str) -> Text { block.lines().map(line => "{line[4..]}\n").join("") }

// The game's charts and tables are indented by two, so they begin deeper than a block of commands.
test "each screen is printed, line for line, by the game that's given above it" with scenarios {
  paragraphs = readme.split_text("\n\n").list()
  expect paragraphs.any(block => block.starts_with("      The computer's odds on the tree"))
  scenarios.run(main.main, autostart: false, () => {
    for at, block in paragraphs {
      if not block.starts_with("      ") { continue }
      expect played(paragraphs[at - 1]).contains("\n\n{unindented(block)}\n")
    }
  })
}
