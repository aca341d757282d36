# Pages are numbered by their position in the PDF.
1-13                     # Title, abstract and contents
14-58    chapter         # 1. Introduction
59-101   chapter         # 2. Field sites
102      foldout color   # Map of the estuary
103-140
141-188  chapter         # 3. Results
189-204  color
205-262
263-310  chapter         # 4. Discussion
311-342  chapter         # Appendix
343-344  foldout
345-371  chapter         # Bibliography
