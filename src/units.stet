// A unit is one physical drive, however its serial is typed and however often it's registered.
import sql
import server/db { Tx }
import ./access { Drives, Engineer }

// Drops what a barcode scanner or a paste adds. `trim` would drop a form feed too.
pub fn trimmed(typed: Str) -> Str { typed.trim_chars(edges) }

const edges = ascii_set(" \t\r\n")

type SizedSerial = Text
  where not it.is_blank() and trimmed(it).char_count() <= 100, "must have 1 to 100 characters"

pub type TypedSerial = SizedSerial
  where trimmed(it).bytes.all(c => c >= 0x20 and c != 0x7f), "can't have a control character"

// Two serials of a model name the same unit if they're equal once they're trimmed, ignoring the
// case of A to Z.
pub type Unit { model: Text, folded_serial: Text }

pub fn Unit.new(model: Str, serial: Str) -> Unit {
  Unit { model, folded_serial: trimmed(serial).lower_ascii() }
}

// The drives that are in service as this unit. There can be several, called twins, if an earlier
// release or another program stored them.
pub fn Unit.in_service(self, engineer: Engineer) -> sql.Writable<Drives, sql.Everyone> {
  // A stored serial is folded as in `new`, by the expression that the index drive_by_unit has.
  // Under "C", `lower` only changes A to Z, whatever the locale is.
  access.drives(engineer).where("""
    model = {@model} and revoked_at is null
    and lower(btrim(serial, ' ' || chr(9) || chr(10) || chr(13)) collate "C") = {@folded_serial}
    """)
}

// Has registrations of this unit take turns. It may have no row to lock. Every copy of the server
// has to spell the lock's name alike, even one from an earlier release.
pub fn Unit.lock(self, edit tx: Tx) {
  name = "{@model} {@folded_serial}"
  tx.execute("select pg_advisory_xact_lock(hashtextextended({name}, 0))")
}
