// What there is to quote: a shipment, and the card to price it on.
import json { Json }
import ./card { Card }
import ./shipment { Shipment }

pub data Job { card: Card, lots: Shipment }
pub Job is Json

// A gentle job is metric, and has one lot and no fuel, unless its slip needs more. A card that's
// kept keeps its fuel.
pub type Level = gentle | full

// A follow-up is for a slip that's owed, and has to settle whether she makes it. Practice needn't,
// or bulk would never be met on several pieces. The opener is a drill's first shipment.
pub type Purpose = opener | practice | follow_up
