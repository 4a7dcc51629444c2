// What the tests of several modules share.
import crc
import ./draw { Deck, Draw }
import ./lab { Lab }
import ./lab_file { LabFile }
import ./source

pub const example: Str = embed "../examples/branch-office.txt"

// Builds the source, and reads its file back.
pub fn built(text: Str) -> LabFile { lab_file.read(source.build(text)) }

// The lab has to have allowed faults that make these points.
pub fn draw_from(lab: Lab, points: Size, seed: Str, student: Str = "ann") -> Draw {
  var deck = Deck.new(lab.faults.values())
  deck.draw(points, seed, student) else panic("there's no such draw")
}

// Changes one byte, and mends the checksum so that the damage reaches the code behind it.
pub fn damaged(take file: List<u8>, position: u16, new_byte: u8) -> List<u8> {
  file.truncate(file.size - 4)
  file[Int(position) % file.size] = new_byte
  file.put_le32(crc.crc32(0, file))
  file
}
