// The colors of the pigments, and of the plate that they're shown on.
import shading { Rgb, exp, ln, srgb }
import ../rules/pulse { Pigment }
import ../rules/row { Dose, full_dose }

pub const paper = srgb(0xe3d7bf)
pub const ink = srgb(0x4a382b)
pub const keratin = srgb(0xfffdf6)
pub const horn = srgb(0xe9d9b4)
pub const blood = srgb(0xb23a48)
pub const famine = srgb(0x6d6270)
pub const marrow = srgb(0x4b1d2c)
pub const amber = srgb(0xf3a64a)
pub const gilt = srgb(0xffc928)
pub const flesh = srgb(0xeba59b)
pub const magenta = srgb(0xff1fc4)
pub const bruise = srgb(0x5c0a4e)

table hex(pigment: Pigment) -> u32 {
  :black => 0x1b1a22
  :rust  => 0x96481c
  :red   => 0xcb2416
  :gold  => 0xeeab14
  :green => 0x0c7a4f
  :blue  => 0x1559bf
  :white => 0xfffdf6
}

// Pigment absorbs light, so each equal part of a dose dims white keratin by the same factor.
const tints: List<Rgb> = Pigment.all.flat_map(pigment => {
  absorbed = (srgb(hex(pigment)) / keratin).map(ln)
  List.filled_by(full_dose + 1, dose => keratin * (absorbed * (F32(dose) / full_dose)).map(exp))
})

pub fn tint(pigment: Pigment, dose: Dose = full_dose) -> Rgb {
  tints[Int(pigment) * (full_dose + 1) + dose]
}

pub fn of(tissue: row.Tissue) -> Rgb {
  color = tint(tissue.pigment, tissue.dose)
  if tissue.is_starved { color.mix(keratin, 0.5) } else { color }
}
