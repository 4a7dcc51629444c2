// Grades the file that a student hands in, and puts the grade into words.
import csv
import ./lab { Fault }
import ./lab_file
import ./listing { word }
import ./network { Network }
import ./roster
import ./scoring { Item, Penalty }
import ./wording

pub table Status | words: Str {
  graded         | "graded"
  missing        | "missing"
  unreadable     | "unreadable"
  has_answers    | "has answers"
}

pub data Grade { status: Status, points: Int = 0, details: List<Text> = [] }

pub fn grade(working: Network, planted: [Fault], hand_in: [u8], penalty: Penalty) -> Grade {
  proved require scoring.can_score(working, planted)

  // Every valid lab with no faults and no answers gets its score, and anything else gets 0.
  claim match result.status {
    :graded => any lab_file.read(bytes) returned file {
      bytes == hand_in
        and file.lab.faults.size + file.lab.answers.size == 0
        and scoring.is_score(result.points, working, planted, file.lab.network, penalty)
    }
    :has_answers => result.points == 0 and any lab_file.read(bytes) returned file {
      bytes == hand_in and file.lab.faults.size + file.lab.answers.size > 0
    }
    :unreadable =>
      result.points == 0 and lab_file.read(hand_in) called and not (lab_file.read returned _)
    :missing => false
  }

  file = lab_file.read(hand_in) catch _ { return Grade { status: :unreadable } }
  if not (file.lab.faults.is_empty() and file.lab.answers.is_empty()) {
    return Grade { status: :has_answers }
  }

  found = file.lab.network
  score = scoring.score(working, planted, found, penalty)
  details = fault_lines(planted, score.is_repaired) + damage_lines(score.damage, working, found)
  Grade { status: :graded, points: score.points, details }
}

fn fault_lines(planted: [Fault], is_repaired: [Bool]) -> List<Text> {
  List.filled_by(planted.size, at => {
    verdict = if is_repaired[at] { "Repaired" } else { "Unrepaired" }
    "{verdict} {word(planted[at].name)}, {planted[at].points.with_noun("point", "points")}"
  })
}

const max_damage_lines = 20

fn damage_lines(damage: Set<Item>, working: Network, found: Network) -> List<Text> {
  var lines = damage.map(item => "Damage: {describe(item, working, found)}")
  lines.sort()
  lines.truncate(max_damage_lines)
  if damage.size > max_damage_lines { lines.push("And {damage.size - max_damage_lines} more") }
  lines
}

fn describe(item: Item, working: Network, found: Network) -> Text {
  match item {
    :device(name) => wording.device(name, found.models.get(name), working)
    :port(name) => wording.port(name, is_there: found.ports.has(name))
    :cable(a, b) => wording.cable(a, b, is_there: found.peers.get(a) == b)
    :setting(slot) => wording.setting(slot, found.settings.get(slot), working)
  }
}

// The file is named only if it was renamed.
pub fn Grade.text(self, student: Str, out_of: Int, file: Str?) -> Text {
  status = if @status is :graded { "" } else { ", {@status.words}" }
  var text = "{student}: {@points} of {out_of}{status}\n"
  if file is some(name) and name != roster.file_name(student) { text.add("  From {word(name)}\n") }
  for line in @details { text.add("  {line}\n") }
  text
}

pub const csv_header = "student,score,out_of,status\n"

pub fn Grade.csv_row(self, student: Str, out_of: Int) -> Text {
  var row = ""
  csv.add_exact_row(edit row, [student, "{@points}", "{out_of}", @status.words], ',', :lf)
  row
}
