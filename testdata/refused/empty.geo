# A whole file, with no shapes.
end
