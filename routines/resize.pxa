# Scales an RGBA picture to the size of its target, by taking the nearest pixel. Its products
# overflow if a side of the source times that side of the target passes 2^31.
source photo
target out
int photo_w photo_h w h x y row from to pixel

width photo_w, photo
shr photo_w, photo_w, 2
height photo_h, photo
width w, out
shr w, w, 2
height h, out
for y, 0, h
  mul row, y, photo_h
  div row, row, h
  for x, 0, w
    mul from, x, photo_w
    div from, from, w
    shl from, from, 2
    load32 pixel, photo[from, row]
    shl to, x, 2
    store32 pixel, out[to, y]
  end
end
