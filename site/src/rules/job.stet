// What there is to quote: a shipment, and the card to price it on.
import json { Json }
import ./card { Card }
import ./shipment { Shipment }

pub data Job { card: Card, lots: Shipment }
pub Job is Json
