# A saved forecast's bytes
These are versions 1 and 2, which later versions of the package have to load. A forecast with a floor
or a ceiling is saved as version 2, and any other as version 1. A change to anything here needs a new
version number. The signature and the version stay where they are in every version.

## Fields
- A **varint** is an unsigned LEB128 number: seven bits to a byte, lowest first, with the top bit set
  on every byte but the last. It's written in as few bytes as it takes, and read in up to ten.
- A **zigzag** is a varint that counts 0, -1, 1, -2 and so on.
- A **float** is an IEEE 754 double, in 8 little-endian bytes.
- A **text** is a varint for its size in bytes, and then that much UTF-8.
- A **limit** is the byte 0 if there's none, or else the byte 1 and then a float.

| Field | Form |
|-|-|
| Signature | The 8 bytes `89 53 47 46 0d 0a 1a 0a` |
| Version | 1 or 2, in 4 little-endian bytes |
| Label | Text |
| Depth | Varint |
| Step | Float |
| Number of assumptions | Varint |
| Each assumption, in order | Its name as a text, and then its low and high ends as floats |
| Number of blocks | Varint |
| Each block, in position order | See below |
| Floor, in version 2 only | Limit |
| Ceiling, in version 2 only | Limit |
| Checksum | The CRC-64/XZ of all the bytes before it, in 8 little-endian bytes |

A block holds the corrections of some consecutive positions, as whole numbers of steps:

| Field | Form |
|-|-|
| Size | Varint: how many corrections it has |
| Width | One byte, from 0 to 55: the fewest bits that hold its highest correction less its lowest |
| Lowest | Zigzag: its lowest correction |
| Corrections | Each one less the lowest, in that many bits, lowest bit first. They fill each byte from its lowest bit, and zeros fill the last byte. |

No correction is further than 2^53 from 0.

## Positions and blocks
No coordinates are stored. A point has a level and an index on each assumption's axis:

| Level | Indexes | Where it is, as a share of the range |
|-|-|-|
| 0 | 0 | 1/2 |
| 1 | 0 and 1 | The index |
| 2 and up | 0 to 2^(level - 1) - 1 | (2 × index + 1) / 2^level |

A point's layer is the sum of its levels, and the grid has every point whose layer is at most the
depth. Positions go by layer, then by the last axis's level, then by its index, and then in the same
way by each axis before it.

The first block has just the middle of the grid. Each other block has the points that share a layer,
a last axis whose level is above 0, and that level. No block is empty.

The estimate is the step times the sum, over all points, of the point's correction times its hat on
each axis. Level 0's hat is 1. Any other is `max(0, 1 - 2^level × distance)`, where the distance from
the point is a share of the range.

## What's refused
In this order:
1. **Not a forecast:** the bytes don't start with the whole signature.
2. **Unknown version:** the four bytes after it are there, and aren't a known version.
3. **Damaged:** the checksum is wrong, the fields don't end just where it starts, or one is outside
   its limits. Or else sampling would refuse the settings, or the blocks aren't those of their grid,
   or it's version 2 and has neither a floor nor a ceiling.
4. **Other label:** its bytes differ from the expected label's.

A reader doesn't check that a block is packed as tightly as it could be.

## An example
One assumption, "x", runs from 0 to 8. The model is its square, at depth 1 with a step of 0.25, and
the label is "v1". The corrections are 64, -64 and 192 steps.

```text
89 53 47 46 0d 0a 1a 0a  01 00 00 00               signature, version
02 76 31  01  00 00 00 00 00 00 d0 3f              "v1", depth 1, step 0.25
01                                                 one assumption
01 78  00 00 00 00 00 00 00 00                     "x", from 0
       00 00 00 00 00 00 20 40                     to 8
02                                                 two blocks
01 00 80 01                                        size 1, width 0, lowest 64
02 09 7f  00 00 02                                 size 2, width 9, lowest -64, then 0 and 256
6a c8 91 cd 4c da 4b 9f                            checksum
```

With a floor of -2.5 and no ceiling, its version is `02 00 00 00`, and this follows the blocks:

```text
01  00 00 00 00 00 00 04 c0                        a floor of -2.5
00                                                 no ceiling
66 f8 3d 38 1c bf 8f 73                            checksum
```
