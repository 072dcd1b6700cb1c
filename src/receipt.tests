expect engraved_line(Engraved { patches: 1, rows: 1 }) == "Engraved: 1 patch, 1 row\n"
expect engraved_line(Engraved { patches: 2, rows: 200 }) == "Engraved: 2 patches, 200 rows\n"
expect engraved_line(Engraved { patches: 250, rows: 1250 }) == "Engraved: 250 patches, 1250 rows\n"
