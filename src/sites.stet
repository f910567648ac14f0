// Packs each stand's site into one number.
import ./thresholds { Terrain }
import ./units { Site, SunWarming, Tenths }

const max_air_shift = 1900

// A site's code has its station above its *variant*, which counts through every shift of the air,
// and within that through the different amounts of sun.
pub type Coding { suns: List<SunWarming>, variant_bits: Int where 0 <= it < 32 }

pub fn Coding.new(terrain: Terrain) -> Coding {
  var suns = terrain.exposures.values().sorted()
  suns.dedup()
  Coding { variant_bits: u64((2 * max_air_shift + 1) * suns.size).bit_width(), suns }
}

pub fn Coding.number_of(self, sun: SunWarming) -> Size {
  @suns.find(sun) else panic("it's from the same terrain")
}

// `air` is in tenths of a degree.
pub inline fn Coding.code(self, station: Size, air: Int, sun_number: Size) -> Size {
  (station << @variant_bits) + (air + max_air_shift) * @suns.size + sun_number
}

pub fn Coding.site(self, code: Size) -> Site {
  variant = code & ((1 << @variant_bits) - 1)
  Site {
    station: code >> @variant_bits,
    air: Tenths.units(variant / @suns.size - max_air_shift),
    sun: @suns[variant % @suns.size],
  }
}

// Codes nearly always fit in 32 bits, and `high` is then empty.
pub type Codes { low: List<u32>, high: List<u32> }

pub inline fn Codes.of(codes: [Size]) -> Codes {
  var all_bits = 0
  for code in codes { all_bits |= code }
  Codes {
    low: codes.map(code => u32(code & 0xffff_ffff)),
    high: if all_bits >> 32 == 0 { [] } else { codes.map(code => u32(code >> 32)) },
  }
}

pub inline fn Codes.size(self) -> Size { @low.size }

pub inline fn Codes.get(self, index: Size) -> Size {
  if @high.is_empty() { @low[index] } else { (Int(@high[index]) << 32) + @low[index] }
}
