// An asset tag on one line. If it doesn't fit, it keeps its end, which is the part that's typed.
pub view AssetTag(tag: Str) {
  <span class="tag"><bdi dir="ltr">{tag}</bdi></span>
}
