// Tells a second press on whatever opened a rack from a press that's meant for the rack.
