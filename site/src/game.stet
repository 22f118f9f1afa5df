// The puzzle that's being played.
import ./trail { campsites }

pub var campsite = campsites[0]
pub live puzzle = @campsite.puzzle() else panic("every campsite is tested")
