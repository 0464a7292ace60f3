// Pixels that overflow are next to ones that a carry or a borrow would change.
const left: u64 = 0x00_ff_00_80_7f_ff_10_c8
const right: u64 = 0x00_01_01_80_80_ff_20_64

expect add(left, right) == 0x00_ff_01_ff_ff_ff_30_ff
expect subtract(left, right) == 0x00_fe_00_00_00_00_00_64
expect compare(left, right) == 0x00_ff_00_00_00_00_00_ff
expect lighten(left, right) == 0x00_ff_01_80_80_ff_20_c8
expect darken(left, right) == 0x00_01_00_80_7f_ff_10_64
expect difference(left, right) == 0x00_fe_01_00_01_00_10_64
