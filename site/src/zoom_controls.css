.zoom { align-items: end }
