// Finds the worked answers and accepted repairs that a master's safe sections quote. Export warns
// of them, and the audit reports them.
import ./container { Section, Tag }
import ./handout
import ./lab_file { LabFile }
import ./listing { quoted }
import ./records { Record }

pub table SecretKind | words: Str {
  answer             | "a worked answer"
  repair             | "an accepted repair"
}

data Secret { kind: SecretKind, text: Text }

// The safe section with this tag has the secret's text, in one of its forms.
pub type Quote { tag: Tag, secret: Secret }

// The safe section with this tag gives a secret away.
pub data Leak { tag: Tag, kind: SecretKind }

pub fn Leak.message(self) -> Text { "section {@tag} is marked safe, but quotes {@kind.words}" }

// Returns what an audit may find in an export's own copies. A fault could remove any setting, so
// none counts as given.
pub fn possible_leaks(master: LabFile) -> List<Leak> {
  given_to_all = master.records
    .filter(record => record.kind is :title | :task | :device | :port | :hint)
    .flat_map(record => record.fields)

  quotes = quotes_in(master)
  master.extras.filter_map(extra => leak_in(quotes, extra.section.tag, given_to_all))
}

// Returns the first thing that a section gives away to a student who is `given` these texts anyway.
pub fn leak_in(quotes: [Quote], tag: Tag, given: [Text]) -> Leak? {
  found = try quotes.first_where(quote => quote.tag == tag and quote.secret.is_hidden_from(given))
  Leak { tag, kind: found.secret.kind }
}

fn Secret.is_hidden_from(self, given: [Text]) -> Bool {
  match @kind {
    :answer => not given.has(@text)
    :repair => true
  }
}

// A section's answers come before its repairs, so one that quotes both is reported for an answer.
pub fn quotes_in(master: LabFile) -> List<Quote> {
  claim has_every_answer(result, master)

  secrets = worked_answers(master) + accepted_repairs(master.records)
  search(handout.marked_safe(master.extras), secrets)
}

fn worked_answers(master: LabFile) -> List<Secret> {
  master.lab.answers
    .filter(answer => not answer.text.is_empty())
    .map(answer => Secret { kind: :answer, text: answer.text })
}

// Returns each as OWNER KEY VALUE, since a value alone could be in a section for any reason.
fn accepted_repairs(sources: [Record]) -> List<Secret> {
  sources
    .filter(record => record.kind is :fault_accept)
    .map(record => Secret { kind: :repair, text: record.fields[1..].map(listing.word).join(" ") })
}

fn search(sections: [Section], secrets: [Secret]) -> List<Quote> {
  claim every section in sections {
    every secret in secrets {
      if section.body.contains(secret.text) { result.has(Quote { tag: section.tag, secret }) }
    }
  }

  var quotes = List<Quote>()
  for section in sections {
    for secret in secrets {
      if has_form_of(section.body, secret.text) { quotes.push(Quote { tag: section.tag, secret }) }
    }
  }

  quotes
}

// Looks for the exact text, for UTF-16 in each byte order, and for the escapes that `show` writes.
fn has_form_of(body: [u8], text: Str) -> Bool {
  claim if body.contains(text) { result }

  units = text.to_utf16()
  shown = quoted(text)
  escaped = shown.bytes[1..shown.size - 1]
  body.contains(text)
    or body.contains(units.flat_map(unit => copy unit.le_bytes()[..]))
    or body.contains(units.flat_map(unit => copy unit.be_bytes()[..]))
    or (escaped != text.bytes and body.contains(escaped))
}

// Each answer whose exact text is in a safe section is among the quotes.
pub spec fn has_every_answer(quotes: [Quote], master: LabFile) -> Bool {
  every extra in master.extras {
    every answer in master.lab.answers {
      if extra.decision is :safe
          and answer.text.size > 0
          and extra.section.body.contains(answer.text) {
        secret = Secret { kind: :answer, text: answer.text }
        quotes.has(Quote { tag: extra.section.tag, secret })
      }
    }
  }
}

// The section has the exact text of no answer, apart from those that are given anyway.
pub spec fn keeps_secrets(section: Section, master: LabFile, given: [Text]) -> Bool {
  every answer in master.lab.answers {
    if answer.text.size > 0 and section.body.contains(answer.text) { given.has(answer.text) }
  }
}
