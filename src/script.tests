import ./samples { host, on, part }

fn refusal(source: [u8]) -> ScriptError? {
  _ = parse(source) catch e {
    return match e {
      ScriptError(error) => error
      UnknownName(name) => name.refusal
    }
  }

  none
}

fn mistake(source: [u8]) -> Text {
  error = refusal(source) else return "none"
  "{error.line}: {error.message}"
}

fn mistake_in_plan(lines: Str) -> Text { mistake("commit s\n{lines}\nend") }

const every_statement = """
  # A comment
  host h1 cpus=4 memory=8 rack=r1

  snapshot s  # and another
  commit s
    place a on h1 memory=2 cpus=1 priority=-3 apart=web,db,web evict
    group g evict
      move b to h1
      remove c
    end
  end
  abort s
  show
  show s
  """

test "every statement is read, whatever its line ending" {
  plan = [
    Part { ..part([("a", :place(on("h1", 2, 1, -3, "db web")))]), may_evict: true },
    Part { ..part([("b", :move("h1")), ("c", :remove)]), group: "g", may_evict: true },
  ]
  expect parse(every_statement.replace("\n", each("\n", "\r\n"))) == [
    Statement { line: 2, action: :set_host("h1", host("r1", 8, 4)) },
    Statement { line: 4, action: :snapshot("s") },
    Statement { line: 5, action: :commit("s", plan) },
    Statement { line: 12, action: :abort("s") },
    Statement { line: 13, action: :show(none) },
    Statement { line: 14, action: :show("s") },
  ]
}

test "a script that was cut short inside a commit is refused" {
  expect mistake("show\ncommit s\nremove a") == "2: this has no `end`"
  expect mistake("commit s\ngroup g\nremove a") == "2: this has no `end`"
  expect mistake("commit s\ngroup g\nremove a\nend") == "1: this has no `end`"
}

test "a group is flat, names a machine once, and evicts as a whole" {
  expect mistake_in_plan("group g\ngroup h") == "3: a group can't be inside another"
  expect mistake_in_plan("group g\ngroup") == "3: a group can't be inside another"
  expect mistake_in_plan("group g\nremove a\nmove a to h\nend") == "4: a is in this group twice"
  expect mistake_in_plan("group g\nmove a to h evict\nend")
    == "3: `evict` goes on the group's own line"
}

test "options are checked" {
  expect mistake("host h rack=r memory=1") == "1: `cpus=` is missing"
  expect mistake("host h rack memory=1 cpus=1") == "1: `rack` needs a value"
  expect mistake("host h rack=r memory=1 memory=2") == "1: `memory` is given twice"
  expect mistake("host h rack=r cpus=1 memory={each("-1", "1G", "", "9223372036854775808")}")
    == "1: `memory` has to be a whole number from 0 to 9223372036854775807"
  expect mistake_in_plan("move a to h evict=no") == "2: `evict` takes no value"
  expect mistake_in_plan("move a to h memory=1") == "2: `memory` doesn't belong here"
  expect mistake_in_plan("group g protected\nend") == "2: `protected` doesn't belong here"
  expect mistake_in_plan("place a on h memory=1 cpus=1 priority=high")
    == "2: `priority` has to be a whole number that fits in 64 bits"
}

test "names are checked" {
  line =
    each("remove a,b", "move a to h=1", "remove \u{1b}", "place a on h memory=1 cpus=1 apart=db,")
  expect mistake_in_plan(line)
    == "2: a name can't be empty, or hold `=`, `,` or a control character"
}

expect mistake(concat(["show\n", [u8(0xff)]])) == "2: the line isn't UTF-8"
expect mistake("\u{feff}show") == "none"
expect mistake("end").starts_with("1: expected `host NAME`")
expect mistake_in_plan("place a h1").starts_with("2: expected `place NAME on HOST`")

test "a damaged script is read, or refused at one of its lines" (position: u16, new_byte: u8?) {
  var source = copy every_statement.bytes
  index = Int(position) % source.size
  if new_byte is some(byte) { source[index] = byte } else { source.truncate(index) }
  if refusal(source) is some(error) { expect 1 <= error.line <= 15 }
}

test "wherever a `#` is put, it either comments out whole words or refuses its line" {
  var lines = every_statement.lines().map(line => Text(line))
  index = each(0..lines.size)
  line = copy lines[index]
  at = each(0..=line.size)
  kept: Text = "{line[..at]}{each("", "\t", "\r", "\u{c}")}"

  lines[index] = kept
  without_comment = lines.join("\n")
  lines[index] = "{kept}#{line[at..]}"
  source = lines.join("\n")

  if kept.is_empty() or kept.ends_with(" ") or kept.ends_with("\t") or kept.has('#') {
    expect mistake(source) == mistake(without_comment)
    if mistake(source) == "none" { expect parse(source) == parse(without_comment) }
  } else {
    expect mistake(source).starts_with("{index + 1}: `#` only starts a comment")
  }
}

// Unicode's white space beyond ASCII, and then the three that have no width.
const hidden_codes = """
  0085 00A0 1680 2000 2001 2002 2003 2004 2005 2006 2007 2008 2009 200A 2028 2029 202F 205F 3000
  200B 2060 FEFF
  """

test "wherever a hidden space is put, it either changes nothing or is refused by name" {
  code = each(hidden_codes.words().list())
  number = code.parse_digits(16) else panic("the codes are hexadecimal")
  space = Char.of(u32(number)) else panic("the codes are characters")
  mark = each("", "\u{feff}")
  for at in 0..=every_statement.size {
    before: Text = "{mark}{every_statement[..at]}"
    source = "{before}{space}{every_statement[at..]}"
    lines = before.split('\n').list()
    if lines[lines.size - 1].has('#') or (code == "FEFF" and before.is_empty()) {
      expect parse(source) == parse(every_statement)
    } else {
      expect mistake(source).starts_with("{lines.size}: U+{code} ")
    }
  }
}

test "any other printable character beyond ASCII may be in a name" {
  for number in 0x80..=0xffff {
    c = Char.of(u32(number)) else continue
    if c.is_unsafe_to_print() or hidden_codes.contains(number.hex(4).upper_ascii()) { continue }
    expect parse("abort s{c}") == [Statement { line: 1, action: :abort("s{c}") }]
  }
}
