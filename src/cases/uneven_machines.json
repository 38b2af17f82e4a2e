{
  "machines": [
    {"name": "n0", "cores": 64, "memory_mb": 262144},
    {"name": "n1", "cores": 64, "memory_mb": 262144},
    {"name": "n2", "cores": 64, "memory_mb": 262144},
    {"name": "n3", "cores": 64, "memory_mb": 262144},
    {"name": "n4", "cores": 64, "memory_mb": 262144},
    {"name": "n5", "cores": 64, "memory_mb": 262144},
    {"name": "n6", "cores": 64, "memory_mb": 262144},
    {"name": "n7", "cores": 64, "memory_mb": 262144},
    {"name": "n8", "cores": 64, "memory_mb": 262144},
    {"name": "n9", "cores": 64, "memory_mb": 262144},
    {"name": "n10", "cores": 64, "memory_mb": 262144},
    {"name": "n11", "cores": 64, "memory_mb": 262144},
    {"name": "n12", "cores": 64, "memory_mb": 262144},
    {"name": "n13", "cores": 64, "memory_mb": 262144},
    {"name": "n14", "cores": 64, "memory_mb": 262144},
    {"name": "n15", "cores": 64, "memory_mb": 262144},
    {"name": "n16", "cores": 64, "memory_mb": 262144},
    {"name": "n17", "cores": 64, "memory_mb": 262144},
    {"name": "n18", "cores": 64, "memory_mb": 262144},
    {"name": "n19", "cores": 64, "memory_mb": 262144},
    {"name": "n20", "cores": 64, "memory_mb": 262144},
    {"name": "n21", "cores": 64, "memory_mb": 262144},
    {"name": "n22", "cores": 64, "memory_mb": 262144},
    {"name": "n23", "cores": 64, "memory_mb": 262144},
    {"name": "n24", "cores": 64, "memory_mb": 262144},
    {"name": "n25", "cores": 64, "memory_mb": 262144},
    {"name": "n26", "cores": 64, "memory_mb": 262144},
    {"name": "n27", "cores": 64, "memory_mb": 262144},
    {"name": "n28", "cores": 64, "memory_mb": 262144},
    {"name": "n29", "cores": 64, "memory_mb": 262144},
    {"name": "n30", "cores": 64, "memory_mb": 262144},
    {"name": "n31", "cores": 64, "memory_mb": 262144},
    {"name": "n32", "cores": 64, "memory_mb": 262144},
    {"name": "n33", "cores": 64, "memory_mb": 262144},
    {"name": "n34", "cores": 64, "memory_mb": 262144},
    {"name": "n35", "cores": 64, "memory_mb": 262144},
    {"name": "n36", "cores": 64, "memory_mb": 262144},
    {"name": "n37", "cores": 64, "memory_mb": 262144},
    {"name": "n38", "cores": 64, "memory_mb": 262144},
    {"name": "n39", "cores": 64, "memory_mb": 262144},
    {"name": "n40", "cores": 64, "memory_mb": 262144},
    {"name": "n41", "cores": 64, "memory_mb": 262144},
    {"name": "n42", "cores": 64, "memory_mb": 262144},
    {"name": "n43", "cores": 64, "memory_mb": 262144},
    {"name": "n44", "cores": 64, "memory_mb": 262144},
    {"name": "n45", "cores": 64, "memory_mb": 262144},
    {"name": "n46", "cores": 64, "memory_mb": 262144},
    {"name": "n47", "cores": 64, "memory_mb": 262144},
    {"name": "n48", "cores": 64, "memory_mb": 262144},
    {"name": "n49", "cores": 64, "memory_mb": 262144},
    {"name": "n50", "cores": 64, "memory_mb": 262144},
    {"name": "n51", "cores": 64, "memory_mb": 262144},
    {"name": "n52", "cores": 64, "memory_mb": 262144},
    {"name": "n53", "cores": 64, "memory_mb": 262144},
    {"name": "n54", "cores": 64, "memory_mb": 262144},
    {"name": "n55", "cores": 64, "memory_mb": 262144},
    {"name": "n56", "cores": 64, "memory_mb": 262144},
    {"name": "n57", "cores": 64, "memory_mb": 262144},
    {"name": "n58", "cores": 64, "memory_mb": 262144},
    {"name": "n59", "cores": 64, "memory_mb": 262144},
    {"name": "n60", "cores": 64, "memory_mb": 262144},
    {"name": "n61", "cores": 64, "memory_mb": 262144},
    {"name": "n62", "cores": 64, "memory_mb": 262144},
    {"name": "n63", "cores": 64, "memory_mb": 262144}
  ],
  "running": [
    {"name": "r0", "on": ["n0"], "cores": 64, "memory_mb": 262144, "minutes_left": 120},
    {"name": "r1", "on": ["n1"], "cores": 56, "memory_mb": 245760, "minutes_left": 120},
    {"name": "r2", "on": ["n2"], "cores": 58, "memory_mb": 249856, "minutes_left": 120},
    {"name": "r3", "on": ["n3"], "cores": 50, "memory_mb": 233472, "minutes_left": 120},
    {"name": "r4", "on": ["n4"], "cores": 58, "memory_mb": 237568, "minutes_left": 120},
    {"name": "r5", "on": ["n5"], "cores": 50, "memory_mb": 221184, "minutes_left": 120},
    {"name": "r6", "on": ["n6"], "cores": 52, "memory_mb": 225280, "minutes_left": 120},
    {"name": "r7", "on": ["n7"], "cores": 44, "memory_mb": 208896, "minutes_left": 120},
    {"name": "r8", "on": ["n8"], "cores": 64, "memory_mb": 262144, "minutes_left": 120},
    {"name": "r9", "on": ["n9"], "cores": 56, "memory_mb": 245760, "minutes_left": 120},
    {"name": "r10", "on": ["n10"], "cores": 58, "memory_mb": 249856, "minutes_left": 120},
    {"name": "r11", "on": ["n11"], "cores": 50, "memory_mb": 233472, "minutes_left": 120},
    {"name": "r12", "on": ["n12"], "cores": 58, "memory_mb": 237568, "minutes_left": 120},
    {"name": "r13", "on": ["n13"], "cores": 50, "memory_mb": 221184, "minutes_left": 120},
    {"name": "r14", "on": ["n14"], "cores": 52, "memory_mb": 225280, "minutes_left": 120},
    {"name": "r15", "on": ["n15"], "cores": 44, "memory_mb": 208896, "minutes_left": 120},
    {"name": "r16", "on": ["n16"], "cores": 64, "memory_mb": 262144, "minutes_left": 120},
    {"name": "r17", "on": ["n17"], "cores": 56, "memory_mb": 245760, "minutes_left": 120},
    {"name": "r18", "on": ["n18"], "cores": 58, "memory_mb": 249856, "minutes_left": 120},
    {"name": "r19", "on": ["n19"], "cores": 50, "memory_mb": 233472, "minutes_left": 120},
    {"name": "r20", "on": ["n20"], "cores": 58, "memory_mb": 237568, "minutes_left": 120},
    {"name": "r21", "on": ["n21"], "cores": 50, "memory_mb": 221184, "minutes_left": 120},
    {"name": "r22", "on": ["n22"], "cores": 52, "memory_mb": 225280, "minutes_left": 120},
    {"name": "r23", "on": ["n23"], "cores": 44, "memory_mb": 208896, "minutes_left": 120},
    {"name": "r24", "on": ["n24"], "cores": 64, "memory_mb": 262144, "minutes_left": 120},
    {"name": "r25", "on": ["n25"], "cores": 56, "memory_mb": 245760, "minutes_left": 120},
    {"name": "r26", "on": ["n26"], "cores": 58, "memory_mb": 249856, "minutes_left": 120},
    {"name": "r27", "on": ["n27"], "cores": 50, "memory_mb": 233472, "minutes_left": 120},
    {"name": "r28", "on": ["n28"], "cores": 58, "memory_mb": 237568, "minutes_left": 120},
    {"name": "r29", "on": ["n29"], "cores": 50, "memory_mb": 221184, "minutes_left": 120},
    {"name": "r30", "on": ["n30"], "cores": 52, "memory_mb": 225280, "minutes_left": 120},
    {"name": "r31", "on": ["n31"], "cores": 44, "memory_mb": 208896, "minutes_left": 120},
    {"name": "r32", "on": ["n32"], "cores": 64, "memory_mb": 262144, "minutes_left": 120},
    {"name": "r33", "on": ["n33"], "cores": 56, "memory_mb": 245760, "minutes_left": 120},
    {"name": "r34", "on": ["n34"], "cores": 58, "memory_mb": 249856, "minutes_left": 120},
    {"name": "r35", "on": ["n35"], "cores": 50, "memory_mb": 233472, "minutes_left": 120},
    {"name": "r36", "on": ["n36"], "cores": 58, "memory_mb": 237568, "minutes_left": 120},
    {"name": "r37", "on": ["n37"], "cores": 50, "memory_mb": 221184, "minutes_left": 120},
    {"name": "r38", "on": ["n38"], "cores": 52, "memory_mb": 225280, "minutes_left": 120},
    {"name": "r39", "on": ["n39"], "cores": 44, "memory_mb": 208896, "minutes_left": 120},
    {"name": "r40", "on": ["n40"], "cores": 64, "memory_mb": 262144, "minutes_left": 120},
    {"name": "r41", "on": ["n41"], "cores": 56, "memory_mb": 245760, "minutes_left": 120},
    {"name": "r42", "on": ["n42"], "cores": 58, "memory_mb": 249856, "minutes_left": 120},
    {"name": "r43", "on": ["n43"], "cores": 50, "memory_mb": 233472, "minutes_left": 120},
    {"name": "r44", "on": ["n44"], "cores": 58, "memory_mb": 237568, "minutes_left": 120},
    {"name": "r45", "on": ["n45"], "cores": 50, "memory_mb": 221184, "minutes_left": 120},
    {"name": "r46", "on": ["n46"], "cores": 52, "memory_mb": 225280, "minutes_left": 120},
    {"name": "r47", "on": ["n47"], "cores": 44, "memory_mb": 208896, "minutes_left": 120},
    {"name": "r48", "on": ["n48"], "cores": 64, "memory_mb": 262144, "minutes_left": 120},
    {"name": "r49", "on": ["n49"], "cores": 56, "memory_mb": 245760, "minutes_left": 120},
    {"name": "r50", "on": ["n50"], "cores": 58, "memory_mb": 249856, "minutes_left": 120},
    {"name": "r51", "on": ["n51"], "cores": 50, "memory_mb": 233472, "minutes_left": 120},
    {"name": "r52", "on": ["n52"], "cores": 58, "memory_mb": 237568, "minutes_left": 120},
    {"name": "r53", "on": ["n53"], "cores": 50, "memory_mb": 221184, "minutes_left": 120},
    {"name": "r54", "on": ["n54"], "cores": 52, "memory_mb": 225280, "minutes_left": 120},
    {"name": "r55", "on": ["n55"], "cores": 44, "memory_mb": 208896, "minutes_left": 120},
    {"name": "r56", "on": ["n56"], "cores": 64, "memory_mb": 262144, "minutes_left": 120},
    {"name": "r57", "on": ["n57"], "cores": 56, "memory_mb": 245760, "minutes_left": 120},
    {"name": "r58", "on": ["n58"], "cores": 58, "memory_mb": 249856, "minutes_left": 120},
    {"name": "r59", "on": ["n59"], "cores": 50, "memory_mb": 233472, "minutes_left": 120},
    {"name": "r60", "on": ["n60"], "cores": 58, "memory_mb": 237568, "minutes_left": 120},
    {"name": "r61", "on": ["n61"], "cores": 50, "memory_mb": 221184, "minutes_left": 120},
    {"name": "r62", "on": ["n62"], "cores": 52, "memory_mb": 225280, "minutes_left": 120},
    {"name": "r63", "on": ["n63"], "cores": 44, "memory_mb": 208896, "minutes_left": 120}
  ],
  "waiting": [
    {"name": "big", "machines": 64, "cores": 64, "memory_mb": 1024, "limit_minutes": 600, "waited_minutes": 999},
    {"name": "j0", "machines": 32, "cores": 8, "memory_mb": 16384, "limit_minutes": 60, "waited_minutes": 0},
    {"name": "j1", "machines": 32, "cores": 6, "memory_mb": 12288, "limit_minutes": 60, "waited_minutes": 0},
    {"name": "j2", "machines": 32, "cores": 6, "memory_mb": 24576, "limit_minutes": 60, "waited_minutes": 0}
  ]
}
