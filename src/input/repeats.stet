// Shows that no two of very many names are the same, without keeping the names.
import parallel
import unicode
import xxh
import ../names

const bucket_bits = 6
const bucket_count = 1 << bucket_bits

// Names with the same key have the same fingerprint, which is never 0.
pub inline fn fingerprint(name: Str, edit scratch: List<u8>) -> u64 {
  if not names.is_ordinary(name) { return xxh.xxh64(unicode.name_key(name)) | 1 }
  scratch.clear()
  scratch.extend(name)
  for edit byte in scratch { byte = byte.lower_ascii() }
  xxh.xxh64(scratch) | 1
}

// Fingerprints in buckets, by their highest bits, so that each bucket can be checked in the cache.
pub type Fingerprints { all: List<u64>, bounds: [Size; bucket_count + 1] }

inline fn bucket_of(fingerprint: u64) -> Size { Int(fingerprint >> (64 - bucket_bits)) }

pub fn Fingerprints.new(unsorted: [u64]) -> Fingerprints {
  var bounds: [Size; bucket_count + 1] = [0; bucket_count + 1]
  for each in unsorted { bounds[bucket_of(each) + 1] += 1 }
  for bucket in 0..bucket_count { bounds[bucket + 1] += bounds[bucket] }

  var all = List.filled(unsorted.size, u64(0)), next = copy bounds
  for each in unsorted {
    all[next[bucket_of(each)]] = each
    next[bucket_of(each)] += 1
  }

  Fingerprints { all, bounds }
}

fn Fingerprints.in_bucket(self, bucket: Size) -> [u64] {
  @all[@bounds[bucket]..@bounds[bucket + 1]]
}

// If this is false, the names are all different. If it's true, two very likely aren't.
pub fn has_repeat(parts: [Fingerprints]) -> Bool {
  parallel.filled_by(bucket_count, bucket => has_repeat_in(parts, bucket)).has(true)
}

fn has_repeat_in(parts: [Fingerprints], bucket: Size) -> Bool {
  slot_count = 2 << parts.sum(part => part.in_bucket(bucket).size).bit_width()
  var slots = List.filled(slot_count, u64(0))
  for part in parts {
    for each in part.in_bucket(bucket) {
      var at = Int(each >> 1) & (slot_count - 1)
      while slots[at] != 0 {
        if slots[at] == each { return true }
        at = (at + 1) & (slot_count - 1)
      }

      slots[at] = each
    }
  }

  false
}
