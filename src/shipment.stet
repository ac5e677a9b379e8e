// What's served and warned about. An order has a shipment for each of its varieties and dates.
import json { Json }
import ./calendar { Day }

pub data Shipment { order: Text, variety: Text, ships: Day }
pub Shipment is Json { order as "name" }
