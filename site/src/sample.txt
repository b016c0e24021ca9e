Hartwell College entrance examination: General science
Private: First draft. A note like this one is only for you and your moderator.

1. An animal that hatches with gills and later grows lungs is an
A. reptile
*B. amphibian
C. mammal
D. marsupial

2. Which gas do plants take in to make their food?
A. Oxygen
B. Nitrogen
*C. Carbon dioxide
D. Hydrogen

3. Where does carbon dioxide enter a plant?
*A. Stomata
B. Root hairs
C. Buds
D. Petals

4. Why is summer warmer than winter?
A. The Earth is nearer the Sun
B. The Sun burns brighter
C. There are fewer clouds
*D. The tilt of the Earth brings longer days and steeper rays

5. What does the condenser do in a power station?
A. Feeds the furnace
*B. Condenses the steam
C. Spins the turbine
D. Raises the voltage

6. Which of these conducts electricity?
A. Copper
B. Rubber
C. Graphite
*D. Both A and C
E. None of the above

7. Which is true of metals?
A. They are always magnetic
B. They never melt
*C. They are usually shiny
D. They always sink

8. A reaction that gives out heat is known as an
*A. exothermic, or heat-releasing, change
B. catalytic change
C. reversible change
D. physical change

9. Which planet is the hottest?
A. Mercury, the closest to the Sun
*B. Venus
Why: Its thick air traps the heat.
C. Mars
D. Jupiter

10. What is 15% of 240?
A. 24
B. 32
*C. 36
D. 40
