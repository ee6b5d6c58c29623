cartridge 8 x 8K fixed 1

code vectors 384 pinned 0:$0000
  calls main_loop 1
  calls vblank 60
code main_loop 920 at 1:$2BCC
  calls moth 60
  calls enemies 60
  calls scroller 60
  calls hud 15
  calls title_screen 1
  calls dialogue 2
  calls owl_boss 6
code vblank 640 at 5:$39C0
  reads palettes
  calls sound_driver 60
code draw_sprites 1180 at 4:$2CD8
code physics 1460 at 2:$345C
  reads sine_table
  calls collisions 420
code collisions 1040 at 1:$27BC
code moth 2140 at 2:$2C00
  reads moth_sprites
  calls physics 60
  calls draw_sprites 60
  calls sound_effects 5
code enemies 2680 at 6:$2000
  reads enemy_sprites sine_table
  calls physics 360
  calls draw_sprites 360
  calls sound_effects 3
code owl_boss 1720 at 5:$2FC0
  reads owl_sprites sine_table
  calls draw_sprites 24
  calls collisions 12
code scroller 1240 at 4:$2800
  calls meadow 9
  calls attic 7
  calls belfry 4
code unpack 460 at 2:$3CC2
code meadow 520 at 4:$3444
  reads meadow_map meadow_tiles
  calls unpack 36
code attic 610 at 3:$3400
  reads attic_map attic_tiles
  calls unpack 28
code belfry 580 at 1:$2F64
  reads belfry_map belfry_tiles
  calls unpack 16
code hud 760 at 0:$1B00
  reads font
  calls draw_sprites 45
code dialogue 840 at 5:$3678
  reads font story_text
  calls sound_effects 8
code title_screen 690 at 2:$3A10
  reads font title_art
  calls unpack 1
code sound_driver 1530 at 7:$2FA0
  reads night_theme chase_theme
  calls sound_effects 60
code sound_effects 720 at 4:$3174
level meadow_map 2350 at 0:$0180
level attic_map 2890 at 3:$2000
level belfry_map 1980 at 1:$2000
graphics meadow_tiles 2048 align 256 at 4:$2000
graphics attic_tiles 2048 align 256 at 3:$2C00
graphics belfry_tiles 1792 align 256 at 0:$0B00
graphics moth_sprites 1536 align 16 at 0:$1200
graphics enemy_sprites 2304 align 16 at 6:$2A80
graphics owl_sprites 1920 align 16 at 5:$2840
graphics title_art 3072 align 256 at 2:$2000
graphics font 768 align 256 at 0:$1800
music night_theme 2260 pinned 7:$2000
music chase_theme 1740 at 7:$28D4
data story_text 2110 at 5:$2000
data sine_table 512 align 256 pinned 0:$1E00
data palettes 320 align 32 at 5:$3C40
