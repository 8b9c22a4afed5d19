// What's kept from one run to the next, and its bytes in a file.
import bytes { Bytes }
import crc
import ./atlas { CoastNumber }
import ./attempt { Record }

// A coast that has no record is as the player would first find it.
pub data Voyage { current: CoastNumber, records: Map<CoastNumber, Record> }

Voyage is Bytes { is_saved = true }

pub type Flaw = not_a_logbook | damaged | does_not_fit

// A file has this, then a checksum of the voyage's bytes, and then those bytes.
pub const signature = "A Delta of Words logbook\n"

const body_at = signature.size + 4

pub fn encode(voyage: Voyage) -> List<u8> {
  body = bytes.encode(voyage)
  var contents = copy signature.bytes
  contents.put_be32(crc.crc32(0, body))
  contents + body
}

pub fn decode(contents: [u8]) -> Voyage {
  if not contents.starts_with(signature) { fail Flaw.not_a_logbook }
  checksum = contents.be32(signature.size) else fail Flaw.damaged
  body = contents[body_at..]
  if crc.crc32(0, body) != checksum { fail Flaw.damaged }
  bytes.try_decode<Voyage>(body) else fail Flaw.damaged
}

pub proof fn reads_back(voyage: Voyage) {
  claim decode(encode(voyage)) returns decoded and decoded == voyage
}
