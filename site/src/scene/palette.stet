// The countryside is at dusk, so that the bright colors are free to mean something.
import shading { Rgba, srgb }

pub fn paint(hex: u32) -> Rgba { srgb(hex).opaque() }

pub const ink = paint(0x0c161d)
pub const paper = paint(0xf6f1e4)
pub const lamp = paint(0xffd98a)
pub const plaza = paint(0x111e27)
pub const rim = paint(0x46606b)
