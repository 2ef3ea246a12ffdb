# The saved form of a sketch, version 1
A sketch with n stored readings takes 183 + 4n bytes, where n is at most 1,024. Integers are unsigned and little-endian. A reading is an IEEE 754 32-bit float, whose bits are written as such an integer. There's no padding.

| Offset | Bytes | Field |
|-:|-:|-|
| 0 | 4 | The ASCII letters `BVQS` |
| 4 | 1 | The version, which is 1 |
| 5 | 8 | The count of readings |
| 13 | 4 | The smallest reading, or infinity if the count is 0 |
| 17 | 4 | The largest reading, or minus infinity if the count is 0 |
| 21 | 32 | The coins: the state of a xoshiro256** generator, as its four 64-bit words from `s[0]` to `s[3]` |
| 53 | 126 | The number of readings stored on each level, as 63 integers of 16 bits, from level 0 up to level 62. They add up to n. |
| 179 | 4n | The stored readings, a level at a time, from the highest level down to level 0 |
| 179 + 4n | 4 | The CRC-32 of all the bytes before it, as zlib, gzip and PNG compute it |

A reading on level h has a weight of 2^h, which is the number of readings that it stands for. A level's readings needn't be sorted. Keep their order, since it decides what later merges do. A reader that only answers queries has no use for the coins.

## Reading
Make these checks in order, and refuse the bytes at the first that fails.

| Check | Refusal |
|-|-|
| The first four bytes, as far as they go, are `BVQS`. | Not a saved sketch |
| The fifth byte, if there is one, is 1. | Unknown version |
| There are at least 179 bytes. | Cut short |
| The levels' sizes add up to at most 1,024. | Damaged |
| The count is at most 2^63 - 1, and is the sum of the weights that the levels' sizes give. That sum can pass 2^64, and mustn't wrap. | Damaged |
| There are at least 183 + 4n bytes. Any more aren't part of this sketch. | Cut short |
| The checksum is right. | Damaged |
| No stored reading or extreme is a NaN. | Damaged |
| If the count is 0, the smallest is infinity and the largest is minus infinity. | Damaged |
| Every stored reading is from the smallest to the largest, with -0.0 below 0.0. | Damaged |
| If the count is from 1 to 1,024, every reading is on level 0, and both extremes are among them, to the bit. | Damaged |
| The coins aren't all zero. | Damaged |

These catch every change to one byte of a whole saved sketch, and never call it cut short. A change to a level's size changes the sum of the weights, which is checked before the sizes are trusted to say where the sketch ends. Any other leaves the checksum where it was, and a CRC-32 shows every change to one byte.
