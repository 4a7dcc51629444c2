# The lab file format

Masters and students' copies have the same format. A *number* is an unsigned LEB128 varint.

| Bytes | What they hold |
|-|-|
| 4 | `NLAB` |
| 1 | The format's version, which is 1 |
| a number | How many sections follow |
| for each section | A tag of four ASCII letters or digits, a number for the size of its body, and the body |
| 4 | The CRC-32 of everything before it, lowest byte first |

No tag appears twice, and nothing follows the checksum.
