// A piece of music that can be rehearsed.
import codec
import sha256
import ./audio { Audio }
import ./roster { Name }

const id_size = 8

// The id comes from the samples, so a device never mistakes an earlier edit's pieces for these.
pub type Track { pub readonly name: Name, pub readonly id: Text, pub readonly audio: Audio }

pub fn Track.new(name: Name, take audio: Audio) -> Track {
  var hash = sha256.Sha256.new()
  hash.add("{audio.rate} {audio.channels} ")
  hash.add(audio.samples)
  Track { name, id: codec.hex(hash.digest()[..id_size]), audio }
}
