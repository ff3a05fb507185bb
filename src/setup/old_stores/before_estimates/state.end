
2363663341 15548 25 2 4678
