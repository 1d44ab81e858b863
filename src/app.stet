// The state of the interface. There are no ports here.
import ./lists { Item }

pub data App { items: List<Item>, selected: Size = 0 }
