# catchments

Draws exact nearest-office regions under city-block distance, and shows who must travel farther when
an office closes.
