# Four boards, each of which turns a pitch voltage of 0V to 5V upside down.
boards 4
supply -12V 12V
input 0V 5V
amplifier flip gain=-1

resistor 100k 1% x4
resistor 97k6 1% x4
trimmer 5k 10% x4 turns=25
