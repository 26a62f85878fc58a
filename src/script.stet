// Reads the scripts that schedulers send. README.md describes the language.
import ./grammar { Form, Line, NameKind }
import ./model { Amount, Host, Machine, Part, Placement, Proposal, Resources }

pub type Action =
  | set_host(name: Text, host: Host)
  | snapshot(scheduler: Text)
  | commit(scheduler: Text, plan: List<Part>)
  | abort(scheduler: Text)
  | show(scheduler: Text?)

pub data Statement { line: Int, action: Action }

pub data ScriptError { line: Int, message: Text }

// The names that a script may call something by, even though they hold a hidden space.
pub type AllowedNames = Set<(NameKind, Text)>

// The script's first mistake is a name that `AllowedNames` could have had.
pub data UnknownName { refusal: ScriptError }

// What's wrong with the line that was read last.
data Mistake { message: Text }

type Reader { lines: List<Str>, allowed: read AllowedNames, number: Size = 0 }

pub fn parse(source: [u8], allowed: AllowedNames = Set()) -> List<Statement> {
  // `lines` drops the byte order mark, if the script begins with one.
  var reader = Reader { lines: decode(source).lines(), allowed }, statements = List<Statement>()
  while reader.next() is some(line) {
    number = reader.number
    action = reader.action(line) catch Mistake(mistake) {
      fail ScriptError { line: reader.number, message: mistake.message }
    }

    statements.push(Statement { line: number, action })
  }

  statements
}

fn decode(source: [u8]) -> Str {
  source.utf8() else {
    valid_lines = source.split('\n').list().find_where(line => line.utf8() is none)
    fail ScriptError {
      line: (valid_lines else panic("some line is invalid")) + 1,
      message: "the line isn't UTF-8",
    }
  }
}

// Returns the next line that has any words, unless `checked_line` refuses one on the way.
fn Reader.next(edit self) -> Line? {
  while @lines.get(@number) is some(text) {
    @number += 1
    if @checked_line(text) is some(line) { return line }
  }

  none
}

// The same inside a block, where it returns none at the block's `end`.
fn Reader.next_in_block(edit self, opened_at: Int) -> Line? {
  line = @next() else fail ScriptError { line: opened_at, message: "this has no `end`" }
  if line.form is some(:end) { none } else { line }
}

// Returns the words before a line's comment, if there are any. It refuses what could be misread
// there, which is first a hidden space, and then a `#` that's part of a word.
fn Reader.checked_line(self, text: Str) -> Line? {
  from text

  (code, comment) = text.cut('#')
  words = code.words().list()
  line: Line? = if words.is_empty() { none } else { Line.of(words) }
  if not code.is_ascii() and line is some(found) { @refuse_hidden_spaces(found) }
  if comment is not none { @refuse_stray_hash(code) }
  line
}

// `code` is all that comes before the line's first `#`.
fn Reader.refuse_stray_hash(self, code: Str) {
  if code.bytes.last() is some(before) and before is not (' ' | '\t') {
    fail ScriptError {
      line: @number,
      message: "`#` only starts a comment at the start of a line, or after a space or a tab",
    }
  }
}

// Whether a character looks like a space, or like nothing, but doesn't separate words.
fn is_hidden_space(c: Char) -> Bool {
  (c > '\u{7f}' and c.is_space()) or c is '\u{200b}' | '\u{2060}' | '\u{feff}'
}

fn Reader.refuse_hidden_spaces(self, line: Line) {
  for at, word in line.words {
    space = word.chars.first_where(is_hidden_space) else continue
    kind = line.kind_named(at) else fail @hidden_space_error(space)
    if not @allowed.has((kind, word)) { fail UnknownName { refusal: @hidden_space_error(space) } }
  }
}

fn Reader.hidden_space_error(self, space: Char) -> ScriptError {
  code_point = "U+{Int(space).hex(4).upper_ascii()}"
  ScriptError {
    line: @number,
    message: "{code_point} is a special space or an invisible character, so delete it or type a plain space",
  }
}

fn Reader.action(edit self, line: Line) -> Action {
  match line.form {
    some(:host) => :set_host(name_of(line, :host), parse_host(line.options()))
    some(:snapshot) => :snapshot(name_of(line, :scheduler))
    some(:commit) => :commit(name_of(line, :scheduler), @plan())
    some(:abort) => :abort(name_of(line, :scheduler))
    some(:show_snapshot) => :show(name_of(line, :scheduler))
    some(:show_fleet) => :show(none)
    else => fail Mistake {
      message: "expected `host NAME`, `snapshot NAME`, `commit NAME`, `abort NAME` or `show`",
    }
  }
}

fn Reader.plan(edit self) -> List<Part> {
  opened_at = @number
  var plan = List<Part>()
  while @next_in_block(opened_at) is some(line) {
    if line.form is some(:group) {
      plan.push(@group(parse_name(line.word(:new_name)), Options.of(line.options())))
    } else {
      (name, proposal, may_evict) = parse_proposal(line)
      plan.push(Part { proposals: Map.of_pairs([(name, proposal)]), may_evict })
    }
  }

  plan
}

fn Reader.group(edit self, group: Str, take options: Options) -> Part {
  may_evict = options.flag("evict")
  options.finish()

  opened_at = @number
  var proposals = Map<Text, Proposal>()
  while @next_in_block(opened_at) is some(line) {
    if line.words[0] == Form.group.keyword {
      fail Mistake { message: "a group can't be inside another" }
    }

    (name, proposal, asks_to_evict) = parse_proposal(line)
    if asks_to_evict {
      fail Mistake { message: "`evict` goes on the group's own line" }
    }

    if proposals.put(name, proposal) is not none {
      fail Mistake { message: "{name} is in this group twice" }
    }
  }

  Part { proposals, group, may_evict }
}

// Returns the machine's name, what's proposed for it, and whether the line says `evict`.
fn parse_proposal(line: Line) -> (Text, Proposal, Bool) {
  if line.form is some(:remove) { return (name_of(line, :machine), :remove, false) }
  if line.form is not some(:place | :move) {
    fail Mistake {
      message: "expected `place NAME on HOST`, `move NAME to HOST`, `remove NAME`, `group NAME` or `end`",
    }
  }

  var options = Options.of(line.options())
  may_evict = options.flag("evict")
  host = name_of(line, :host)
  (name, proposal) = if line.form is some(:place) {
    (line.word(:new_name), Proposal.place(Placement { host, machine: options.machine() }))
  } else {
    (line.word(:name(:machine)), Proposal.move(host))
  }

  options.finish()
  (parse_name(name), proposal, may_evict)
}

fn parse_host(words: [Str]) -> Host {
  var options = Options.of(words)
  host = Host { rack: parse_name(options.required("rack")), capacity: options.resources() }
  options.finish()
  host
}

fn name_of(line: Line, kind: NameKind) -> Text { parse_name(line.word(:name(kind))) }

// A name can't hold anything that would make a report ambiguous, or upset a terminal.
fn parse_name(word: Str) -> Text {
  if word.is_empty() or word.chars.any(c => c is '=' | ',' or c.is_unsafe_to_print()) {
    fail Mistake { message: "a name can't be empty, or hold `=`, `,` or a control character" }
  }

  word
}

// The `key=value` words and the flags at the end of a line. Each is removed as it's used.
type Options { unused: Map<Text, Text?> }

fn Options.of(words: [Str]) -> Options {
  var unused = Map<Text, Text?>()
  for word in words {
    (key, value) = word.cut('=')
    if unused.put(key, value) is not none { fail Mistake { message: "`{key}` is given twice" } }
  }

  Options { unused }
}

fn Options.flag(edit self, key: Str) -> Bool {
  value = @unused.swap_remove(key) else return false
  if value is not none { fail Mistake { message: "`{key}` takes no value" } }
  true
}

fn Options.optional(edit self, key: Str) -> Text? {
  value = try @unused.swap_remove(key)
  if value is none { fail Mistake { message: "`{key}` needs a value" } }
  value
}

fn Options.required(edit self, key: Str) -> Text {
  @optional(key) else fail Mistake { message: "`{key}=` is missing" }
}

fn Options.amount(edit self, key: Str) -> Amount {
  if @required(key).to_int() is some(number) and Amount.of(number) is some(amount) { return amount }
  fail Mistake { message: "`{key}` has to be a whole number from 0 to {Int.max_value()}" }
}

fn Options.resources(edit self) -> Resources {
  Resources { memory: @amount("memory"), cpus: @amount("cpus") }
}

fn Options.machine(edit self) -> Machine {
  var machine = Machine { size: @resources(), is_protected: @flag("protected") }
  if @optional("priority") is some(digits) {
    machine.priority = digits.to_int()
      else fail Mistake { message: "`priority` has to be a whole number that fits in 64 bits" }
  }

  if @optional("apart") is some(labels) {
    machine.apart = labels.split(',').map(label => parse_name(label)).sorted()
    machine.apart.dedup()
  }

  machine
}

fn Options.finish(self) {
  if @unused.keys().first() is some(key) { fail Mistake { message: "`{key}` doesn't belong here" } }
}
