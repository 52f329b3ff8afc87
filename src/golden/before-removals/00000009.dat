ØNa