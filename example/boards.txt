# The first board has sectors of uneven size, with calibration in the last small one.
board rev-a
  sectors 0x08000000 4 x 16K
  sectors 0x08010000 1 x 64K
  sectors 0x08020000 3 x 128K
  protect 0x0800c000 256 calibration

# The second has even sectors, and external flash as well.
board rev-b
  sectors 0x08000000 8 x 32K
  sectors 0x90000000 256 x 4K
  protect 0x900ff000 4K radio-trim
