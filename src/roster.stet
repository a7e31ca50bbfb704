// Reads a pasted list of people, which has a name and an address on each line.
import calls
import unicode
import server/account
import ./account_mail
import ./state { UserName }

const max_lines = 200

pub data Entry { name: UserName, email: Text }

// Gives an entry for each line that isn't blank, or refuses them all.
pub fn read(text: Str) -> List<Entry> {
  lines = text.lines()
  count = lines.count(line => not line.is_blank())
  if count > max_lines {
    fail calls.invalid(
      "Nobody was added. Paste up to {max_lines} lines at a time. This has {count.with_commas()}."
    )
  }

  var entries = List<Entry>(), bad_lines = List<Int>()
  for i, line in lines {
    if line.is_blank() { continue }
    if read_line(line) is some(entry) { entries.push(entry) } else { bad_lines.push(i + 1) }
  }

  if not bad_lines.is_empty() {
    fail calls.invalid(
      "Nobody was added. {are_bad(bad_lines)}. Each needs a name of up to 100 characters, a comma or a tab, and an email address."
    )
  }

  entries
}

fn read_line(untrimmed: Str) -> Entry? {
  line = unicode.trim(untrimmed)
  at = try line.bytes.find_last_where(byte => byte is ',' | '\t')
  name = try UserName.of(unicode.trim(line[..at]))
  email = unicode.trim(line[at + 1..]).lower_ascii()
  if not (account.is_email(email) and account_mail.can_mail_to(email)) { return none }
  Entry { name, email }
}

fn are_bad(numbers: [Int]) -> Text {
  last = numbers.size - 1
  if last == 0 { return "Line {numbers[0]} is bad" }
  "Lines {numbers[..last].map(it => "{it}").join(", ")} and {numbers[last]} are bad"
}
