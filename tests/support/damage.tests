// Memory that goes bad, one bit at a time.
import faultring { Ring }

pub fn flip_bit(edit image: [u8], bit: Size) { image[bit / 8] ^= u8(1) << (bit % 8) }

pub fn expect_any_flipped_bit_is_refused(intact: [u8]) {
  var image = copy intact
  for bit in 0..8 * 2048 {
    flip_bit(edit image, bit)
    expect Ring.load(image) fails :not_a_ring | :bad_checksum
    flip_bit(edit image, bit)
  }
}
