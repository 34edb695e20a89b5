import ./helpers { drawn }

expect drawn("##. ..#").transposed().rows == drawn("#. #. .#").rows
