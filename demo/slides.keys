f5     -> slides.start when not presenting and not dialog
escape -> slides.stop when presenting
right  -> slides.next when presenting
left   -> slides.previous when presenting
ctrl+p -> slides.pen when presenting
ctrl+b -> slides.black_screen when presenting
