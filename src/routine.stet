// What the routine can do on a morning.
import ./grid { Square }

// On a day of waiting a move was due, and there was nowhere to go.
pub type Morning = stayed | waited | moved(to: Square)
