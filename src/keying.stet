// The secret that values are hashed under. Only this module can read it.

must not panic

import siphash

const secret_size = 16

pub type Key { secret: [u8; secret_size] }

pub data WrongKeySize { size: Size }

WrongKeySize is Shown {
  fn text(self) -> Text { "a key needs {secret_size} bytes, but this one has {@size}" }
}

// Makes a key from 16 random bytes. Give every shard the same ones, and keep them from clients.
pub fn Key.new(secret: [u8]) -> Key fails WrongKeySize {
  claim fails == (secret.size != 16)
  claim if succeeds { result.secret[..] == secret }

  if secret.size != secret_size { fail WrongKeySize { size: secret.size } }
  var key = Key { secret: [0; secret_size] }
  key.secret.copy_from(secret)
  key
}

// The functions below aren't methods, so that the package's users don't get them with a Key.

pub fn hash(key: Key, value: [u8]) -> u64 { siphash.siphash(key.secret, value) }

// Tells keys apart in saved sketches. It's made by another variant of SipHash than `hash`, so that
// it doesn't give away the hash of any value.
pub fn id(key: Key) -> u64 { siphash.siphash13(key.secret, 0, "hll key id") }
