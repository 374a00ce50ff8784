# squarehole

Shows how a turning bit can drill a hole with corners.
