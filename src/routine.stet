// What the routine can do on a morning.
import ./grid { Square }

// On a day of waiting a move was due, and there was nowhere to go.
pub type Morning = stayed | waited | moved(to: Square, reason: Reason)

// Why a move is due. The record shows a case by its name.
pub type Reason = feed | days
