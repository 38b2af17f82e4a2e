== uneven_machines.json ==
64 machines with 4,096 cores, 640 idle. 4 jobs waiting.

Reserved: big starts in 2h on n0, n1, n2, n3, n4, n5, n6, n7, n8, n9, n10, n11, n12, n13, n14, n15, n16, n17, n18, n19, n20, n21, n22, n23, n24, n25, n26, n27, n28, n29, n30, n31, n32, n33, n34, n35, n36, n37, n38, n39, n40, n41, n42, n43, n44, n45, n46, n47, n48, n49, n50, n51, n52, n53, n54, n55, n56, n57, n58, n59, n60, n61, n62, n63.

Old choice, first that fits: 2 fillers, 192 cores left idle
  j0  32 x 8 cores, 16 GB  1h  on n1, n3, n5, n6, n7, n9, n11, n13, n14, n15, n17, n19, n21, n22, n23, n25, n27, n29, n30, n31, n33, n35, n37, n38, n39, n41, n43, n45, n46, n47, n49, n51
  j1  32 x 6 cores, 12 GB  1h  on n2, n3, n4, n5, n7, n10, n11, n12, n13, n15, n18, n19, n20, n21, n23, n26, n27, n28, n29, n31, n34, n35, n36, n37, n39, n42, n43, n44, n45, n47, n50, n51

New choice, as a set: 3 fillers, 0 cores left idle
  j0  32 x 8 cores, 16 GB  1h  on n1, n3, n5, n7, n9, n11, n13, n15, n17, n19, n21, n23, n25, n27, n29, n31, n33, n35, n37, n39, n41, n43, n45, n47, n49, n51, n53, n55, n57, n59, n61, n63
  j1  32 x 6 cores, 12 GB  1h  on n2, n3, n6, n7, n10, n11, n14, n15, n18, n19, n22, n23, n26, n27, n30, n31, n34, n35, n38, n39, n42, n43, n46, n47, n50, n51, n54, n55, n58, n59, n62, n63
  j2  32 x 6 cores, 24 GB  1h  on n4, n5, n6, n7, n12, n13, n14, n15, n20, n21, n22, n23, n28, n29, n30, n31, n36, n37, n38, n39, n44, n45, n46, n47, n52, n53, n54, n55, n60, n61, n62, n63

The new choice puts 192 more cores to work. No choice could do better.

Still waiting after the new choice:
  big  64 x 64 cores, 1 GB  10h  It's first in line, and has the reserved start.
