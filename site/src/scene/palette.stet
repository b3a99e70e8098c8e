// The countryside is at dusk, so that the bright colors are free to mean something.
import shading { Rgb, Rgba, smoothstep, srgb }

pub fn paint(hex: u32) -> Rgba { srgb(hex).opaque() }

// style.css has ink, paper and rim too, for the panels.
pub const ink = paint(0x0c161d)
pub const paper = paint(0xf6f1e4)
pub const lamp = paint(0xffd98a)
pub const plaza = paint(0x111e27)
pub const rim = paint(0x46606b)

// style.css has these colors too, for the key.
pub const famine = paint(0xf0434f)
pub const steady = paint(0xb5a37e)
pub const flood = paint(0x35b6f2)
pub const surge = paint(0xff7ad0)
pub const slump = paint(0x8b7fd6)
pub const signal = paint(0xa6f25c)
pub const habit = paint(0xc9a8ff)

const ruin = srgb(0xb0164f)
const hunger = srgb(0xf5913d)
const plenty = srgb(0x6fd0c0)
const deluge = srgb(0x5468f5)

// A `level` is stock less debts, where 1 is what the site holds in calm times.
pub fn stock_color(level: F32) -> Rgb {
  ruin
    .mix(famine.rgb(), smoothstep(-1, 0, level))
    .mix(hunger, smoothstep(0, 0.55, level))
    .mix(steady.rgb(), smoothstep(0.5, 1, level))
    .mix(plenty, smoothstep(1, 1.6, level))
    .mix(flood.rgb(), smoothstep(1.5, 2.3, level))
    .mix(deluge, smoothstep(2.5, 4.5, level))
}
