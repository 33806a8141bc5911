ctrl+r       -> image.rotate when selection == image
ctrl+shift+c -> image.crop when selection == image
ctrl+t       -> image.transform when selection == image
ctrl+0       -> image.actual_size when selection == image
