// What a player can type.
import ./cards { Topic }
import ./crossing { Role }
import ./river { Move, Shore }
import ./rulebook { Page }

pub type Command =
  | show(List<Topic>)  // With no topics, the monkey stays silent.
  | move(Move)
  | next
  | look
  | score
  | look_up(Page)
  | quit

// The position of the one name that begins with this word.
fn position_of(word: Str, names: [Str]) -> Int? {
  if names.count(name => name.starts_with(word)) != 1 { return none }
  names.find_where(name => name.starts_with(word))
}

fn topic_named(word: Str) -> Topic? {
  Topic.all[try position_of(word, Topic.all.map(topic => topic.name))]
}

fn shore_named(word: Str) -> Shore? {
  Shore.all[try position_of(word, Shore.all.map(shore => shore.name))]
}

pub fn parse_role(line: Str) -> Role? {
  Role.all[try position_of(line.lower_ascii().trim(), Role.all.map(role => role.name))]
}

fn parse_monkey(words: [Str]) -> Command? {
  if words is ["silent" | "silence" | "s"] | ["stay", "silent"] { return :show([]) }

  names = if words[0] == "show" { words[1..] } else { words }
  if names.is_empty() { return none }

  var topics = List<Topic>()
  for name in names { topics.push_unique(try topic_named(name)) }
  :show(topics)
}

fn parse_crocodile(words: [Str]) -> Command? {
  match words {
    ["ask", name] | ["ask", "about", name] => :move(:ask(try topic_named(name)))
    ["swim", name] | ["swim", "to", name] => :move(:swim(try shore_named(name)))
    [name] if topic_named(name) is some(topic) => :move(:ask(topic))
    [name] => :move(:swim(try shore_named(name)))
    else => none
  }
}

// Returns none for a line that means nothing from a player in this role.
pub fn parse(line: Str, role: Role) -> Command? {
  plain = line.lower_ascii().replace(",", " ")
  words = plain.words().list()
  match words {
    [] | ["next"] => :next
    ["look"] => :look
    ["score"] => :score
    ["cards"] => :look_up(:cards)
    ["model"] => :look_up(:model)
    ["rules"] => :look_up(:rules)
    ["help" | "?"] => :look_up(:help)
    ["quit" | "q"] => :quit
    else => if role is :monkey { parse_monkey(words) } else { parse_crocodile(words) }
  }
}
