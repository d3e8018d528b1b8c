# Notes

## Open questions about the spec
- **What do the two servers speak?** The spec names no protocol, so this project defines a small
  JSON one. A real archive or log would need its own client module.
- **Whose side of a change must a reference's reference be on?** That of the frame it calibrates.
  If the electronics were swapped between a flat and a science image, and that spoils only biases,
  the flat is still used, with biases from its own side of the swap.
- **Is a frame good if its own references can't be found?** It's still chosen, and it and every
  image above it are marked incomplete. No farther frame is tried in its place.
- **May settings be merely close,** such as a temperature? No: they match only as equal text.
- **Are the science images downloaded too?** No, only the frames that calibrate them.

## What must always hold
1. No image or frame is paired with a frame from across a relevant instrument change.
2. A set has the required number of distinct, good, matching frames, or is marked incomplete, and
   then so is every image that depends on it.
3. A set gets the nearest frames in time, and is never left short while the archive has a usable one.
4. A frame that serves many images is stored only once.
5. Every frame that the tree lists is in the folder, whole and with the archive's checksum.
6. A server that fails is never taken to have said "no changes" or "no frames".
