# The same pitch path as oscillator.txt, with one scale trimmer and one tune trimmer.
boards 5
supply -12V 12V
headroom 1.5V
input 0V 5V
source 1k 5%
reference 5V 0.1%

divider   pad     gain=1/2 fixed=5%
amplifier stretch gain=-2.4 fixed=5%
amplifier restore gain=-1 offset=-2V

resistor 10k  1% x50
resistor 22k  1% x20
resistor 39k  1% x10
resistor 47k  1% x20
resistor 91k  1% x5
resistor 100k 1% x30
resistor 220k 1% x10

trimmer 10k 10% x5  turns=25
trimmer 20k 10% x12 turns=12
