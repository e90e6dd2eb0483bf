// The jobs that suppliers have been hired for.
import ./clearance { Job }
import ./needs { Id }

// `order` is the office's order number, which several bookings may share.
pub data Booking { key id: Id, order: Text, supplier: Id, job: Job }
