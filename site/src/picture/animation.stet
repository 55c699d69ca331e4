// What the picture remembers from one tick to the next. It follows the game, and can't change it.
import shading { Vec2, smoothstep }
import ../hunt/hunt { Hunt }
import ../timing { in_seconds }
import ../walk/crossing { Crossing }
import ../walk/leg { Tug }
import ./bucket { Bucket }
import ./camera { Camera }
import ./lip { Lip }
import ./posture { Posture }
import ./specks { Specks }
import ./walker

pub type Animation {
  pub readonly camera: Camera,
  pub readonly lip: Lip,
  pub readonly posture: Posture,
  pub readonly specks: Specks = Specks(),
  pub readonly bucket: Bucket = Bucket(),
}

pub fn Animation.of(crossing: Crossing) -> Animation {
  Animation {
    camera: Camera.on(crossing),
    lip: Lip.of(crossing),
    posture: Posture.of(crossing, Tug {}),
  }
}

// Call this after each tick of the crossing and the hunt.
pub fn Animation.follow(edit self, crossing: Crossing, hunt: Hunt?, tug: Tug) {
  @camera.follow(crossing)
  @lip.follow(crossing)
  @specks.advance(crossing)
  @posture.follow(crossing, tug)
  if hunt is some(it) { @bucket.follow(it, @bucket_hand(crossing)) }
}

// This is for Undo. The camera is left to glide back, and the bucket stays as it is.
pub fn Animation.rewind(edit self, take earlier: Animation) {
  (@lip, @posture, @specks) = (earlier.lip, earlier.posture, earlier.specks)
}

pub fn Animation.bucket_hand(self, crossing: Crossing) -> Vec2 {
  walker.bucket_hand(@posture, in_seconds(crossing.tick))
}

// The bucket grows as the view draws back, or it would be a speck on a phone.
pub fn Animation.bucket_scale(self) -> F32 { 1.0 + smoothstep(100.0, 320.0, @camera.width) }
