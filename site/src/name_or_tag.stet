// A machine's name on one line, or its tag if the name doesn't fit.
import ./asset_tag { AssetTag }

pub view NameOrTag(name: Str, tag: Str) {
  <span class="name-or-tag"><span class="label">{name}</span>" "<AssetTag tag={tag}/></span>
}
