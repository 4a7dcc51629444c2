# The lab file format

Masters and students' copies have the same format. A *number* is an unsigned LEB128 varint.

| Bytes | What they hold |
|-|-|
| 4 | `NLAB` |
| 1 | The format's version, which is 1 |
| a number | How many sections follow |
| for each section | A tag of four ASCII letters or digits, or `FAC+`, then a number for the size of its body, and the body |
| 4 | The CRC-32 of everything before it, lowest byte first |

No tag appears twice, and nothing follows the checksum.

## The string pool
Section `STRS` is a run of strings. Each is a number for its size, and then that many bytes of UTF-8.

## Records
Each kind of record has a section, which is left out if it would be empty. Its body is a run of
records. A record is one number for each field, which is a string's place in the pool, from 0.

| Tag | Record | Fields | In a student's copy |
|-|-|-|-|
| `TITL` | The lab's title | text | yes |
| `TASK` | A paragraph of the task | text | yes |
| `DEVS` | A device | name, model | yes |
| `PORT` | A port | `DEVICE:PORT` | yes |
| `CABL` | A cable | port, port | yes |
| `SETS` | A setting | device or port, key, value | yes |
| `HINT` | A hint | text | yes |
| `ANSW` | A worked answer | text | no |
| `FALT` | A fault | name, points in decimal | no |
| `FSET` | A setting that a fault changes or adds | fault, device or port, key, value | no |
| `FUNS` | A setting that a fault removes | fault, device or port, key | no |
| `FUNP` | A cable that a fault removes | fault, port, port | no |
| `FPLG` | A cable that a fault adds | fault, port, port | no |
| `FAVD` | A forbidden pair | fault, fault | no |
| `FAC+` | A setting that's accepted as a fault's repair | fault, device or port, key, value | no |
| `FHNT` | A hint for those who get a fault | fault, text | no |
| `FANS` | A fault's worked answer | fault, text | no |

`FAC+` was added later. Its `+` keeps it apart from any unknown section in an older file.

## Unknown sections
Another program may add a section with any other tag. It mustn't refer to the pool, because each
student's copy gets a new one.

Section `MARK` holds the instructor's decisions, and is never in a student's copy. Each is 37 bytes:
a section's tag, the SHA-256 of its body, and 0 for undecided, 1 for safe or 2 for drop. A section
is undecided unless a mark has both its tag and its hash.
