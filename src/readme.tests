// Plays the games that README.md quotes.
import server/scenarios { run_command }
import ./main

const readme: Str = embed "../README.md"

// Plays the game that a paragraph gives as "With `OPTIONS`, type `LINE`, Enter, `LINE`:".
fn played(paragraph: Str) -> Text {
  (_, some(recipe)) = paragraph.replace("\n", " ").cut_text("With `") else panic("no game is given")
  (options, some(lines)) = recipe.cut_text("`, type ") else panic("no lines are given")
  input = lines.trim_suffix(":").replace("Enter", "").replace("`", "").replace(", ", "\n")
  run_command(options, input: "{input}\n").stdout
}

fn unindented(block: Str) -> Text { block.lines().map(line => "{line[4..]}\n").join("") }

test "the chart is printed by the game that's given for it" with scenarios {
  paragraphs = readme.split_text("\n\n").list()
  at = paragraphs.find_where(block => block.contains("odds on the tree")) else panic("no chart")
  scenarios.run(main.main, autostart: false, () => {
    expect played(paragraphs[at - 1]).contains("\n\n{unindented(paragraphs[at])}\n")
  })
}
