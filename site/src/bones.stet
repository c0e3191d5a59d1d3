import icons { Icon }

pub view Bones(count: Int) {
  <span class="bones" role="img" aria-label="{count} of 3 bones">
    for bone in 0..3 {
      <Icon name={icons.bone} class={if bone < count { "earned" } else { "missed" }}/>
    }
  </span>
}
