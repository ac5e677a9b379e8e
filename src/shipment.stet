// What's served and warned about. An order has a shipment for each of its varieties and dates.
import json { Json }
import unicode
import ./calendar { Day }

// Which shipment it is. Its stems can be corrected, and it's still the same one.
pub data Shipment { order: Text, variety: Text, ships: Day }
pub Shipment is Json { order as "name" }

// Shipments are served and listed by date, and then by their order's name, whatever its case.
pub fn Shipment.turn(self) -> (Day, Text) { (@ships, unicode.name_key(@order)) }

pub data Promise { shipment: Shipment, stems: Size }
