// The Showers switch. It belongs to the page, so it outlasts a lake.

pub var are_on = true

pub fn flip() { @are_on = not @are_on }
