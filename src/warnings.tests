import ./helpers { drawn }

expect write(drawn("#. .#")) == ""
expect write(drawn("#. .# ..")) == "Warning: row 3 stays on one face, and isn't woven in.\n"

expect write(drawn("#..#. #.#.."))
  == "Warning: threads 1-2, 5 stay on one face, and aren't woven in.\n"
