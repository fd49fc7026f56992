// Puts together what a page has laid out in neighboring divs.
