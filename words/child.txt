dad desk eight key letter read school shelf wardrobe
