# Shrinks an RGBA picture to half its size, by averaging each square of four pixels. It adds two
# channels at a time, each in its own half of a register.
source photo
target out
int w h x y top bottom from to pixel part even odd

width w, out
shr w, w, 2
height h, out
for y, 0, h
  shl top, y, 1
  add bottom, top, 1
  for x, 0, w
    shl from, x, 3
    move even, 0x00020002  # This rounds to the nearest.
    move odd, 0x00020002

    load32 pixel, photo[from, top]
    bit_and part, pixel, 0x00ff00ff
    add even, even, part
    ushr part, pixel, 8
    bit_and part, part, 0x00ff00ff
    add odd, odd, part

    load32 pixel, photo[from + 4, top]
    bit_and part, pixel, 0x00ff00ff
    add even, even, part
    ushr part, pixel, 8
    bit_and part, part, 0x00ff00ff
    add odd, odd, part

    load32 pixel, photo[from, bottom]
    bit_and part, pixel, 0x00ff00ff
    add even, even, part
    ushr part, pixel, 8
    bit_and part, part, 0x00ff00ff
    add odd, odd, part

    load32 pixel, photo[from + 4, bottom]
    bit_and part, pixel, 0x00ff00ff
    add even, even, part
    ushr part, pixel, 8
    bit_and part, part, 0x00ff00ff
    add odd, odd, part

    ushr even, even, 2
    bit_and even, even, 0x00ff00ff
    shl odd, odd, 6
    bit_and odd, odd, 0xff00ff00
    bit_or pixel, even, odd
    shl to, x, 2
    store32 pixel, out[to, y]
  end
end
