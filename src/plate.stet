// A plate is all that a design says about one ink.
import ./fill { Fill }
import ./screen { Screen }

// It has a fill for each layer.
pub data Plate { screen: Screen, fills: List<Fill> }
