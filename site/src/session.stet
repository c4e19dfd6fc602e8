// The drill that's saved in this browser. Every open tab shows the same one.
import storage
import ./rules/drill { Drill }

// Everyone starts with the same shipment, so that it stays put until there's something to save.
const first_seed = 1

live saved = storage.slot("drill", Drill(first_seed))

pub live current = @saved.value.current
